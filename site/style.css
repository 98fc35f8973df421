@import "stet/look";

@palette { color: #b8402a; gray: warm }

:root {
  --radius: 10px;
  --font-sans: ui-rounded, "Trebuchet MS", system-ui, sans-serif;
  --font-heading: "Iowan Old Style", Georgia, "DejaVu Serif", serif;
  --handle-a: #23689b;
  --handle-b: #2f7d4f;
  --handle-c: #8047a5;
  --clamp: #f0872d;
}

html, body { background: light-dark(#faf3e3, #211a17) }

/* The cords have the same colors in the picture and in the list beside it. */
.cord-1 { --cord: #e2473a }
.cord-2 { --cord: #2f8fe0 }
.cord-3 { --cord: #35b36b }
.cord-4 { --cord: #b769e0 }
.cord-5 { --cord: #f79a2c }
.cord-6 { --cord: #18c2c2 }
