// Little pictures of the products.
import ../rules/product { Color, Product, Shape }
import ../rules/shelf { Block }

// Three SVG paths in a square of 100, which is stretched to the product's real proportions.
data Outline { body: Literal, shade: Literal, light: Literal }

fn outline(shape: Shape) -> Outline {
  match shape {
    :box => Outline { body: "M2 3H98V100H2Z", shade: "M2 3H98V22H2Z", light: "M26 42H74V80H26Z" }
    :book => Outline {
      body: "M3 1H93Q97 1 97 5V96Q97 100 93 100H3Z",
      shade: "M3 1H14V100H3Z",
      light: "M27 14H85V22H27ZM37 27H75V31H37ZM27 82L46 50L58 68L68 56L85 82Z",
    }
    :card => Outline {
      body: "M4 1H96V100H4Z",
      shade: "M13 92V74L38 46L58 70L70 58L87 76V92Z",
      light: "M58 26a11 8 0 1 0 22 0a11 8 0 1 0-22 0ZM4 1V100H96V1ZM13 8H87V92H13Z",
    }
    :mug => Outline {
      body: "M4 4H72V20C106 16 106 80 72 76V86Q72 100 58 100H18Q4 100 4 86ZM72 33V63C91 66 91 30 72 33Z",
      shade: "M4 4H72V14H4Z",
      light: "M24 82C18 52 32 34 54 30C60 56 48 78 24 82Z",
    }
    :teapot => Outline {
      body: `
        M32 100Q18 88 17 72Q7 62 1 30H10Q14 46 20 50Q26 26 38 22Q42 14 47 13C40-3 62-3 55 13
        Q60 14 64 22Q73 26 78 36C106 22 106 84 82 82Q79 93 70 100ZM82 46Q86 58 85 71C96 70 97 40 82 46Z
        `,
      shade: "M38 22H64L71 29H31ZM26 93H76L70 100H32Z",
      light: "M40 80C36 58 46 44 62 42C66 62 58 78 40 80Z",
    }
    :vase => Outline {
      body: "M26 1H74Q58 18 68 30C106 48 98 76 70 100H30C2 76-6 48 32 30Q42 18 26 1Z",
      shade: "M24 94H76L70 100H30ZM26 1H74L70 6H30Z",
      light: "M34 40Q10 56 30 82Q24 58 40 42Z",
    }
    :globe => Outline {
      body: "M28 73A46 38 0 1 1 72 73L86 100H14Z",
      shade: "M28 73H72L86 100H14ZM32 66L50 28L68 66Z",
      light: "M15 38Q16 14 44 9Q26 20 24 40ZM64 22h7v5h-7ZM76 40h7v5h-7Z",
    }
    :jar => Outline {
      body: "M14 3H86V20Q96 26 96 36V90Q96 100 84 100H16Q4 100 4 90V36Q4 26 14 20Z",
      shade: "M14 3H86V20H14Z",
      light: "M22 44H78V80H22Z",
    }
    :tube => Outline {
      body: "M8 1H92V100H8Z",
      shade: "M8 1H92V7H8ZM8 94H92V100H8Z",
      light: "M8 34H92V58H8Z",
    }
    :bag => Outline {
      body: "M7 32H28C26-9 74-9 72 32H93L97 100H3ZM34 32H66C68-1 32-1 34 32Z",
      shade: "M7 32H93V39H7Z",
      light: "M34 86C30 64 44 52 66 50C70 72 58 86 34 86Z",
    }
    :bear => Outline {
      body: `
        M22 20C4 4 30-8 38 9Q50 5 62 9C70-8 96 4 78 20Q84 38 70 48Q98 56 95 70Q90 76 80 70V78
        C102 78 100 100 86 100H14C0 100-2 78 20 78V70Q10 76 5 70Q2 56 30 48Q16 38 22 20Z
        `,
      shade: "M35 22h6v6h-6ZM59 22h6v6h-6ZM43 32H57L50 40ZM36 47L64 57V47L36 57Z",
      light: "M34 77a16 15 0 1 0 32 0a16 15 0 1 0-32 0Z",
    }
    :dinosaur => Outline {
      body: `
        M1 52Q14 68 26 56Q42 40 62 50Q68 42 68 14Q70 0 86 2Q100 6 98 16Q94 22 84 20
        Q88 62 74 78V100H61V86H42V100H29V80Q8 78 1 52Z
        `,
      shade: "M84 8h4v5h-4ZM29 95H42V100H29ZM61 95H74V100H61Z",
      light: "M34 62a4 4 0 1 0 8 0a4 4 0 1 0-8 0ZM47 59a5 5 0 1 0 10 0a5 5 0 1 0-10 0Z",
    }
    :cat => Outline {
      body: "M6 100V92H14Q0 62 44 38Q30 26 38 14L38 0L54 9H70L86 0V14Q94 28 78 36Q90 52 80 86L94 92V100Z",
      shade: "M6 92H94V100H6ZM58 62H62V92H56Z",
      light: "M44 36H78L80 41H40ZM47 18h10v3h-10ZM68 18h10v3h-10Z",
    }
  }
}

view Paths(shape: Shape) {
  live drawing = outline(shape)

  <path class="body" d={@drawing.body}/>
  <path class="shade" d={@drawing.shade}/>
  <path class="shine" d={@drawing.light}/>
}

pub view Sample(shape: Shape, color: Color) {
  <svg class="thumbnail" data-color={color} viewBox="0 0 100 100" aria-hidden="true">
    <Paths shape={shape}/>
  </svg>
}

pub view Swatch(color: Color) {
  <span class="thumbnail swatch" data-color={color}></span>
}

// One unit, as an icon beside the product's name.
pub view Thumbnail(product: Product) {
  <span class="thumbnail">
    <Units product={product} rows={1} block={Block { across: 1, deep: 1, high: 1 }}/>
  </span>
}

// A stack that's higher than this is drawn as this many layers, since nobody could count them.
const most_layers_drawn = 30

// The product's rows as a customer sees them, in millimeters. Rows that hold nothing are hollow.
// If only some units are `left`, each one at the front fades once all those behind it have sold.
pub view Units(product: Product, rows: Int, block: Block, left: Int? = none) {
  live fronts_left = left.map(units => units.ceil_div(max(block.deep, 1)))
  live layers = block.high.clamp(1, most_layers_drawn)
  live width = F64(product.width.units)
  live height = F64(product.height.units * max(block.high, 1))
  live layer_height = @height / F64(@layers)

  <svg
    class="units"
    data-color={product.color}
    viewBox="0 0 {@width * F64(rows)} {@height}"
    aria-hidden="true"
  >
    for row in 0..rows {
      for layer in 0..@layers {
        (x, y) = (F64(row) * @width, @height - F64(layer + 1) * @layer_height)
        fronts_before = layer * block.high / @layers * block.across + row
        <g
          class="unit"
          class.hollow={row >= block.across or block.units() == 0}
          class.sold={@fronts_left is some(fronts) and fronts_before >= fronts}
          transform="translate({x} {y}) scale({@width / 100.0} {@layer_height / 100.0})"
        >
          <Paths shape={product.shape}/>
        </g>
      }
    }
  </svg>
}
