// Counts the fluff and the ripples in the latest frame. Nothing else is a backward arc or an ellipse.
let wisps = 0;
for (const [name, note] of Object.entries({
  clearRect: () => wisps = 0,
  arc: (...given) => wisps += given[5] ? 1 : 0,
  ellipse: () => wisps += 1,
})) {
  const original = CanvasRenderingContext2D.prototype[name];
  CanvasRenderingContext2D.prototype[name] = function (...given) {
    note(...given);
    original.apply(this, given);
  };
}
