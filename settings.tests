const audio = Settings { bands: 4, sample_rate: 44_100, hop: 512 }

test "the defaults, at a rate that doesn't divide evenly" {
  expect audio.plan() == Plan {
    bands: 4,
    zero_is_lost: false,
    spacing: Spacing { hop: 512, gap: 13_230, lead_in: 4410, tail: 8820 },
    tuning: Tuning { smoothing: 8, stagger: 106, margin: 200, hold: 861, bridge: 25 },
  }
}

test "times are rounded up to whole samples" {
  plan = Settings { ..audio, gap: 0s, lead_in: 1ms, tail: 0s, shortest_activity: 2ms }.plan()
  expect plan.spacing == Spacing { hop: 512, gap: 1, lead_in: 45, tail: 0, shortest_activity: 89 }
}

test "the margin is rounded to a hundredth of a decibel" {
  (margin_db, hundredths) = each((0.01, 1), (0.014, 1), (0.016, 2), (6.25, 625), (6400.0, 640_000))
  expect Settings { ..audio, margin_db }.plan().tuning.margin == hundredths
  expect Settings { ..audio, margin_db: 0.0099 }.plan() fails :too_small(:margin_db)
}

test "the absorb time needs room for an average and a window" {
  slow = Settings { bands: 1, sample_rate: 1, hop: 60, absorb_time: 15m }
  expect slow.plan().tuning.stagger == 1
  expect Settings { ..slow, absorb_time: 15m - 1us }.plan() fails :too_small(:absorb_time)
}

test "a loss is held through while it's shorter than the hold time" {
  slow = Settings { bands: 1, sample_rate: 1, hop: 60, absorb_time: 15m }
  expect slow.plan().tuning.hold == 14
  (time, hold) = each((0s, 0), (1us, 0), (1m, 0), (1m + 1us, 1), (2m, 1), (1h, 59))
  expect Settings { ..slow, hold_time: time }.plan().tuning.hold == hold
}

fn refusal(settings: Settings) -> Text {
  _ = settings.plan() catch problem { return "{problem}" }
  "accepted"
}

test "a bad setting is refused by name" {
  expect refusal(Settings { ..audio, bands: 0 }) == "bands must be at least 1"
  expect refusal(Settings { ..audio, sample_rate: 0 }) == "sample_rate must be at least 1"
  expect refusal(Settings { ..audio, hop: -1 }) == "hop must be at least 1"
  expect refusal(Settings { ..audio, smoothing: 0 }) == "smoothing must be at least 1"
  expect refusal(Settings { ..audio, gap: -1us }) == "gap can't be negative"
  expect refusal(Settings { ..audio, lead_in: -1us }) == "lead_in can't be negative"
  expect refusal(Settings { ..audio, tail: -1us }) == "tail can't be negative"
  expect refusal(Settings { ..audio, hold_time: -1us }) == "hold_time can't be negative"
  expect refusal(Settings { ..audio, shortest_activity: -1us })
    == "shortest_activity can't be negative"
  expect refusal(Settings { ..audio, sample_rate: 1 << 58, shortest_activity: 1m })
    == "shortest_activity is too large"
  expect refusal(Settings { ..audio, absorb_time: -1us }).starts_with("absorb_time")
  expect refusal(Settings { ..audio, sample_rate: 1 << 58, hold_time: 1m })
    == "hold_time is too large"
  expect refusal(Settings { ..audio, sample_rate: Int.max_value() }) == "absorb_time is too large"
  expect refusal(Settings { ..audio, margin_db: 0.0 }) == "margin_db must be at least 0.01"
  expect refusal(Settings { ..audio, margin_db: each(1e9, F64.infinity()) })
    == "margin_db is too large"
  expect refusal(Settings { ..audio, margin_db: F64.nan() }) == "margin_db isn't a number"
  expect refusal(Settings { ..audio, absorb_time: 0s })
    == "absorb_time must be at least smoothing + 7 frames"
}

test "no settings cause a panic" (settings: Settings) { _ = refusal(settings) }
