// Has threads judged in a worker, since a rehearsal is long enough to stall the game.
import worker
import ./playable { Verdict }
import ./track { Track }

pub var verdicts = Map<List<Track>, Verdict>()

pub action ask_for(threads: List<Track>) {
  skip if running for threads

  if @verdicts.has(threads) { return }
  verdict = await worker.run(() => playable.judge(threads))
  @verdicts[threads] = verdict else playable.judge(threads)
}
