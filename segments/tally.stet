// Keeps the strength of each band that has had a part in one draft's activity.
import ../noise/band { Evidence, Frame }
import ../noise/level { Rise, decibels }
import ../promises/evidence { is_strongest_first }

// The strength is the most that the band's smoothed level stood above its noise.
pub data BandStrength { band: Int, strength_db: F64 }

pub type Tally { pub readonly peaks: Map<Int, Rise> = Map() }

pub fn Tally.new() -> Tally { Tally {} }

pub fn Tally.add(edit self, frame: Frame) {
  claim is_raised(@peaks, old @peaks, frame)

  for done, (band, evidence) in frame {
    invariant is_raised(@peaks, old @peaks, frame[..done])

    edit peak = @peaks.get_or_insert(band, evidence.strength)
    peak = max(peak, evidence.strength)
  }
}

// Lists the bands with the strongest first, and starts again. In a tie the lower band is first.
pub fn Tally.drain(edit self) -> List<BandStrength> {
  claim @peaks.is_empty() and is_strongest_first(result)
  claim result.size == old @peaks.size
  claim every entry in result { entry.strength_db.is_finite() }
  claim every entry in result {
    (old @peaks).get(entry.band) is some(peak) and entry.strength_db == decibels(peak)
  }

  claim every band, _ in old @peaks {
    any entry in result { entry.band == band }
  }

  var bands = @peaks.map((band, peak) => BandStrength { band, strength_db: decibels(peak) })

  bands.sort_by(entry => (-entry.strength_db, entry.band))

  @peaks.clear()
  bands
}

// Each band's peak is the greatest of its earlier one and its strength in the frame.
pub spec fn is_raised(
  peaks: Map<Int, Rise>,
  earlier: Map<Int, Rise>,
  frame: [(Int, Evidence)],
) -> Bool {
  (every band, was in earlier { peaks.get(band) is some(peak) and peak >= was })
    and (every item in frame { peaks.get(item.0) is some(peak) and peak >= item.1.strength })
    and every band, peak in peaks {
      earlier.get(band) == peak or any item in frame { item.0 == band and item.1.strength == peak }
    }
}
