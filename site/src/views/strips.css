.strip { margin-top: 0.35cm; break-inside: avoid; }
h3 { margin: 0 0 0.1cm; font-size: 10pt; }
h3 small { font-weight: 400; }
ol { display: flex; flex-wrap: wrap; margin: 0; padding: 0; }

li {
  display: grid;
  grid-template: "position position" auto "name fill" 1fr "how how" auto / minmax(0, 1fr) auto;
  align-items: center;
  gap: 0 0.2cm;
  width: 6cm;
  min-height: 2.6cm;
  margin: 0 -1px -1px 0;
  padding: 0.15cm 0.25cm;
  border: 1px dashed #777;
  line-height: 1.15;
  overflow-wrap: anywhere;
  break-inside: avoid;
}
li small { color: #333; font-size: 8.5pt; }
.position { grid-area: position; }
.name {
  --thumbnail: 0.95cm;
  grid-area: name;
  display: flex;
  align-items: center;
  gap: 0.2cm;
  font-size: 11pt;
}
.fill { grid-area: fill; font-size: 7.5pt; text-align: center; }
.fill b { display: block; font-size: 16pt; }
.how { grid-area: how; }
