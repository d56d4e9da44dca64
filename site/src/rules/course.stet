// Where one twin really goes, which is its walk as the passage bends it.
import ./melody { Melody }
import ./passage { Passage }
import ./room { Spot }
import ./swing { Swing, percent_late }
import ./walk { Walk }

// This has no more of a piece than it needs, so a view of it isn't drawn again for another twin.
pub data Course { walk: Walk, melody: Melody, passage: Passage, swing: Swing }

// Where the twin is when this fraction of its walk is behind it.
pub fn Course.spot_at(self, fraction: F64) -> Spot { @passage.spot_at(@walk, @melody, fraction) }

// Where it is as it plays this step's note. It walks on while it waits for a swung one.
pub fn Course.footprint(self, step: Int) -> Spot {
  steps_taken = F64(step) + F64(percent_late(@swing, step)) / 100.0
  @spot_at(steps_taken / F64(@melody.steps.size))
}
