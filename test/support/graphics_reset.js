// Does to the page what a reset of the browser's graphics would.
const canvases = new Set(), getContext = HTMLCanvasElement.prototype.getContext;
HTMLCanvasElement.prototype.getContext = function (...options) {
  canvases.add(this);
  return getContext.apply(this, options);
};

let isLost = false;
CanvasRenderingContext2D.prototype.isContextLost = () => isLost;

async function wipe() {
  const tell = name => canvases.forEach(canvas => canvas.dispatchEvent(new Event(name)));
  isLost = true;
  for (const canvas of canvases) canvas.getContext("2d").reset();
  tell("contextlost");
  await runFrames(3, 100);
  isLost = false;
  tell("contextrestored");
}
