// The page gets a frame only when a script gives it one.
const settle = () => new Promise(done => setTimeout(done));
let waiting = [], now = 0;
window.requestAnimationFrame = callback => waiting.push(callback);

async function runFrames(count, ms) {
  for (let i = 0; i < count; i++) {
    while (waiting.length == 0) await settle();
    now += ms;
    for (const callback of waiting.splice(0)) callback(now);
    await settle();
  }
}
