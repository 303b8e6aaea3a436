// Watches what the page draws, and reads back the latest frame. canvas.py is the way in.

// Has `note` told of each call to this method of the page's own canvas.
function afterEach(method, note) {
  const original = CanvasRenderingContext2D.prototype[method];
  CanvasRenderingContext2D.prototype[method] = function (...given) {
    original.apply(this, given);
    if (this.canvas.isConnected) note(this, ...given);
  };
}

let written = [], wisps = 0;
afterEach("clearRect", () => [written, wisps] = [[], 0]);
afterEach("fillText", (pen, ...line) => {
  written.push({ line, font: pen.font, textAlign: pen.textAlign, transform: pen.getTransform() });
});

// Fluff and ripples are the only backward arcs and the only ellipses.
afterEach("arc", (pen, x, y, radius, from, to, isBackward) => wisps += isBackward ? 1 : 0);
afterEach("ellipse", () => wisps += 1);

const picture = () => document.querySelector("canvas").toDataURL();

// The line is written again as a stencil, which picks its letters out of the finished picture.
function lineColours({ line, font, textAlign, transform }) {
  const canvas = document.querySelector("canvas"), { width, height } = canvas;
  const stencil = new OffscreenCanvas(width, height).getContext("2d");
  Object.assign(stencil, { font, textAlign }).setTransform(transform);
  stencil.fillText(...line);

  const cover = stencil.getImageData(0, 0, width, height).data;
  const letters = [];
  for (let at = 0; at < width * height; at++) if (cover[4 * at + 3] > 230) letters.push(at);
  const beside = letters.flatMap(at => [at - 2, at + 2]).filter(at => cover[4 * at + 3] == 0);

  const seen = canvas.getContext("2d").getImageData(0, 0, width, height).data;
  const median = values => values.sort((a, b) => a - b)[values.length >> 1];
  const colour = pixels => [0, 1, 2].map(part => median(pixels.map(at => seen[4 * at + part])));
  const x = median(letters.map(at => at % width));
  return { words: line[0], x, letters: colour(letters), ground: colour(beside) };
}

const colours = pattern => written.filter(({ line }) => pattern.test(line[0])).map(lineColours);

// Each line's size, and the box that its letters fill, in the page's pixels.
const boxes = () => written.map(({ line: [words, x, y, widest], font, textAlign, transform }) => {
  const pen = Object.assign(new OffscreenCanvas(1, 1).getContext("2d"), { font, textAlign });
  const ink = pen.measureText(words), squeeze = Math.min((widest ?? Infinity) / ink.width, 1);
  const canvas = document.querySelector("canvas");
  const toPage = new DOMMatrix().scale(canvas.clientWidth / canvas.width).multiply(transform);
  const corner = (across, down) => toPage.transformPoint({ x: x + across * squeeze, y: y + down });
  const { x: left, y: top } = corner(-ink.actualBoundingBoxLeft, -ink.actualBoundingBoxAscent);
  const { x: right, y: bottom } = corner(ink.actualBoundingBoxRight, ink.actualBoundingBoxDescent);
  const size = font.match(/([\d.]+)px/)[1] * toPage.d;
  const isInView = left >= 0 && top >= 0 && right <= canvas.clientWidth && bottom <= canvas.clientHeight;
  return { words, size, left, top, right, bottom, isInView };
});
