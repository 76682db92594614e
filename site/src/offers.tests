import ./chart { Chart }
import ./frame
import ./helpers { Specimen }
import ./nomogram { Nomogram }

test "a tick's roundness goes by its figures, whatever its size or sign" {
  nomogram = Nomogram(Specimen.sum.equation(), :straight, 100)
  scale = Chart { nomogram, frame: frame.upright }.scale(:first)
  digits = [2500.0, -0.25, 0.001, -100.0, 0.0].map(
    value => Offer(0, PlacedTick { ..scale.ticks[0], value }, Words.number(scale, 0)).digits
  )
  expect digits == [25, 25, 1, 1, 0]
}
