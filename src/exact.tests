import ./model
import ./samples { landscape_of }
import ./units { Mass }

test "any particle's answers agree with transfer matrices, for one piece or several" (mass: Mass) {
  pieces = each("wall:1eV:0.4nm", "well:1eV:3nm", "wall:1eV:0.2nm gap:1nm wall:2eV:0.1nm")
  line = samples.rescaled(landscape_of(pieces), mass)
  energy: Quantity = each(0.5, 1.7)
  answer = answers(line, [energy], 5.0)[0]
  expect (answer.plane_wave / model.exact_transmission(line, energy)).is_near(1.0, 1e-5)
  expect (answer.packet / model.packet_transmission(line, energy, 5.0)).is_near(1.0, 1e-5)
}
