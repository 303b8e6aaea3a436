// The page's speakers become a recording, which keeps time with the frames that it's given.
const sampleRate = 16_000, longestRecording = 120;
let speakers = null;

window.AudioContext = class extends OfflineAudioContext {
  constructor() {
    super(1, longestRecording * sampleRate, sampleRate);

    // Real speakers stay silent for a page that asks for them before anyone has touched it.
    if (navigator.userActivation.hasBeenActive) speakers = this;
  }

  get currentTime() {
    return now / 1000;
  }
};

// The loudest sample between two times in milliseconds. The first call ends the recording.
let recording = null;
async function peak(from, to) {
  if (speakers == null) return 0;
  recording ??= (await speakers.startRendering()).getChannelData(0);
  const samples = recording.subarray(from * sampleRate / 1000, to * sampleRate / 1000);
  if (samples.length == 0) throw new Error("that time wasn't recorded");
  return samples.reduce((loudest, sample) => Math.max(loudest, Math.abs(sample)), 0);
}
