// Reads the words in the latest frame, and the colours that they ended up in.
let written = [];
const { clearRect, fillText } = CanvasRenderingContext2D.prototype;

CanvasRenderingContext2D.prototype.clearRect = function (...box) {
  written = [];
  clearRect.apply(this, box);
};

CanvasRenderingContext2D.prototype.fillText = function (...line) {
  written.push({ line, font: this.font, textAlign: this.textAlign, transform: this.getTransform() });
  fillText.apply(this, line);
};

// The line is written again as a stencil, which picks its letters out of the finished picture.
function inspect({ line, font, textAlign, transform }) {
  const canvas = document.querySelector("canvas"), { width, height } = canvas;
  const stencil = new OffscreenCanvas(width, height).getContext("2d");
  Object.assign(stencil, { font, textAlign }).setTransform(transform);
  stencil.fillText(...line);

  const cover = stencil.getImageData(0, 0, width, height).data;
  const letters = [];
  for (let at = 0; at < width * height; at++) if (cover[4 * at + 3] > 230) letters.push(at);
  const beside = letters.flatMap(at => [at - 2, at + 2]).filter(at => cover[4 * at + 3] == 0);

  const seen = canvas.getContext("2d").getImageData(0, 0, width, height).data;
  const median = values => values.sort((a, b) => a - b)[values.length >> 1];
  const colour = pixels => [0, 1, 2].map(part => median(pixels.map(at => seen[4 * at + part])));
  const x = median(letters.map(at => at % width));
  return { words: line[0], x, letters: colour(letters), ground: colour(beside) };
}

const read = pattern => written.filter(({ line }) => pattern.test(line[0])).map(inspect);

// Each line's size, and the box that its letters fill, in the page's pixels.
const measure = () => written.map(({ line: [words, x, y, widest], font, textAlign, transform }) => {
  const pen = Object.assign(new OffscreenCanvas(1, 1).getContext("2d"), { font, textAlign });
  const ink = pen.measureText(words), squeeze = Math.min((widest ?? Infinity) / ink.width, 1);
  const canvas = document.querySelector("canvas");
  const toPage = new DOMMatrix().scale(canvas.clientWidth / canvas.width).multiply(transform);
  const corner = (across, down) => toPage.transformPoint({ x: x + across * squeeze, y: y + down });
  const { x: left, y: top } = corner(-ink.actualBoundingBoxLeft, -ink.actualBoundingBoxAscent);
  const { x: right, y: bottom } = corner(ink.actualBoundingBoxRight, ink.actualBoundingBoxDescent);
  const size = font.match(/([\d.]+)px/)[1] * toPage.d;
  const isInView = left >= 0 && top >= 0 && right <= canvas.clientWidth && bottom <= canvas.clientHeight;
  return { words, size, left, top, right, bottom, isInView };
});
