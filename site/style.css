@import "stet/look";

@palette { color: #2e6150; gray: warm }

main {
  display: grid;
  grid-template: minmax(0, 1fr) auto / minmax(0, 1fr);
  height: 100dvh;
  background: #26352f;
}

canvas {
  width: 100%;
  height: 100%;
}
