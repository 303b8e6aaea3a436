// Finds the buses, the pennants and the crown in the latest frame.
let drawn = null, outline = [], cloth = null, onRoad = null;

const density = pen => pen.canvas.width / pen.canvas.clientWidth;

function onPage(pen, across, down) {
  const { x, y } = pen.getTransform().transformPoint({ x: across, y: down });
  return { x: x / density(pen), y: y / density(pen) };
}

function pixels(pen, { left, top, right, bottom }) {
  const box = [left, top, right - left, bottom - top].map(side => Math.ceil(side * density(pen)));
  return pen.getImageData(...box).data.join();
}

afterEach("clearRect", () => drawn = { buses: {}, crowns: [], pennants: [] });
afterEach("beginPath", () => outline = []);
afterEach("lineTo", (pen, x, y) => outline.push([x, y]));

// A bus is the only patch that leans with the road, and blue's is mirrored.
afterEach("rotate", (pen, angle) => {
  if (Math.abs(Math.abs(Math.tan(angle)) - 40 / 1120) > 1e-9) return;
  onRoad = onPage(pen, 0, 0);
  drawn.stitch = onPage(pen, 20, 0).x - onRoad.x;
});

afterEach("drawImage", pen => {
  const { a, b } = pen.getTransform();
  if (b != 0) drawn.buses[a > 0 ? "red" : "blue"] = onRoad;
});

// The crown is the only shape that's outlined by eight points.
afterEach("fill", pen => {
  const corners = outline.map(([x, y]) => onPage(pen, x, y));
  const [xs, ys] = ["x", "y"].map(axis => corners.map(corner => corner[axis]));
  cloth = { left: Math.min(...xs), top: Math.min(...ys), right: Math.max(...xs), bottom: Math.max(...ys) };
  if (outline.length == 8) drawn.crowns.push(cloth);
});

afterEach("fillText", (pen, words) => {
  if (!/WAY/.test(words)) return;
  const line = boxes().at(-1);
  drawn.pennants.push({ ...line, cloth, asWritten: pixels(pen, line) });
});

// Words are covered if any of their pixels has changed since they were written, or if a part of the
// page lies over them.
function sight() {
  const canvas = document.querySelector("canvas"), { x, y } = canvas.getBoundingClientRect();
  const isUnderPage = ({ left, top, right, bottom }) => [left, right].some(across =>
    [top, bottom].some(down => document.elementFromPoint(x + across, y + down) != canvas));
  const pennants = drawn.pennants.map(({ asWritten, ...line }) => (
    { ...line, isCovered: asWritten != pixels(canvas.getContext("2d"), line) || isUnderPage(line) }
  ));
  return { ...drawn, pennants };
}
