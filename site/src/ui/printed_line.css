.lettering {
  fill: black;
  font-family: Helvetica, Arial, sans-serif;
  font-kerning: none;
  font-variant-ligatures: none;
  text-rendering: geometricPrecision;
  white-space: pre;
}
