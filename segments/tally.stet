// Keeps the strength of each band that has had a part in the open segment.
import ../noise/band { Evidence }
import ../noise/level { decibels }

// The strength is the most that the band's smoothed level stood above its noise.
pub data BandStrength { band: Int, strength_db: F64 }

pub type Tally { peaks: Map<Int, Int> = Map() }

pub fn Tally.new() -> Tally { Tally {} }

pub fn Tally.add(edit self, band: Int, evidence: Evidence) {
  edit peak = @peaks.get_or_insert(band, evidence.strength)
  peak = max(peak, evidence.strength)
}

// Lists the bands with the strongest first, and starts again. In a tie the lower band is first.
pub fn Tally.drain(edit self) -> List<BandStrength> {
  var bands = @peaks.map((band, peak) => BandStrength { band, strength_db: decibels(peak) })
  bands.sort_by(entry => (-entry.strength_db, entry.band))
  @peaks.clear()
  bands
}
