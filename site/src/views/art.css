.units { display: block; width: 100%; height: 100%; overflow: visible; }
.thumbnail {
  display: inline-block;
  flex: none;
  width: var(--thumbnail, 1.75rem);
  height: var(--thumbnail, 1.75rem);
}
.swatch { border-radius: 50%; background: currentColor; }

.body { fill: currentColor; }
.shade { fill: #1c1208; opacity: 0.34; }
.shine { fill: #fffaf0; opacity: 0.78; }

.unit { transition: opacity 0.25s; }
.sold:not(.hollow) { opacity: 0.1; }

.hollow .body {
  fill-opacity: 0.08;
  stroke: currentColor;
  stroke-width: 1.25;
  stroke-dasharray: 4 3;
  vector-effect: non-scaling-stroke;
}
.hollow .shade, .hollow .shine { opacity: 0; }

[data-color="blue"] { color: #4a83c4; }
[data-color="teal"] { color: #2c9a96; }
[data-color="green"] { color: #62994f; }
[data-color="gold"] { color: #dba62e; }
[data-color="orange"] { color: #e07f3a; }
[data-color="red"] { color: #c2483f; }
[data-color="pink"] { color: #d9749b; }
[data-color="purple"] { color: #8468b5; }
[data-color="brown"] { color: #9c6b45; }
[data-color="slate"] { color: #66757f; }
