import math { tau }

// How much of a wave is left at worst, in samples that are 8 pixels apart.
fn share_kept(cycles_per_sample: F32) -> F32 {
  wave = Image.filled_by(200, 1, (x, _) => {
    shading.gray(1 + shading.sin(F32(tau) * cycles_per_sample * F32(x) / 8))
  })

  levels = List.filled_by(400, at => weighted_mean(wave, cubic(50 + F32(at) / 4, 8), box(0, 1)).g)
  levels.map(level => (level - 1).abs()).max() else panic("there are samples")
}

test "a cubic keeps a wave that its samples can hold" {
  expect share_kept(each(0.1, 0.25)).is_near(1, 0.05)
}

test "a cubic takes out a wave that would beat slowly against its samples" {
  expect share_kept(each(0.85, 0.95, 1, 1.05, 1.15, 1.9, 2.1, 3)) < 0.03
}
