@import "stet/look";

@palette { color: #b8402a; gray: warm }

:root {
  --radius: 10px;
  --font-sans: ui-rounded, "Trebuchet MS", system-ui, sans-serif;
  --font-heading: "Iowan Old Style", Georgia, "DejaVu Serif", serif;
  --handle-a: #23689b;
  --handle-b: #2f7d4f;
  --handle-c: #8047a5;
  --clamp: #f0872d;
}

body { background: light-dark(#faf3e3, #211a17) }
