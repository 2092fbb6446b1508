// Sizes the traces of a board on FR-4, in millimeters.

import impedance { Stackup }

fn print_width(stackup: Stackup, target_ohms: F64) {
  trace = stackup.width_for(target_ohms) catch e {
    Console.print("{stackup.line}: {e}")
    return
  }

  Console.print("{stackup.line}: {trace.width.to_fixed(3)} mm gives {trace}")
}

fn print_impedance(stackup: Stackup, width: F64) {
  trace = stackup.impedance(width) catch e {
    Console.print("{stackup.line}: {e}")
    return
  }

  Console.print("{stackup.line}: {width} mm gives {trace}")
}

fn main() {
  outer = Stackup { line: :microstrip, height: 0.2, thickness: 0.035, permittivity: 4.3 }
  inner = Stackup { ..outer, line: :stripline }

  print_width(outer, 50.0)
  print_width(inner, 50.0)
  print_width(inner, 120.0)

  print_impedance(inner, 0.1)
  print_impedance(inner, 5.0)

  // The opt-out answers for that last width anyway. A fabrication check would ban this call.
  Console.print("{inner.line}: 5 mm gives {inner.extrapolate_impedance(5.0)}")

  usb = outer.pair_width_for(gap: 0.15, target_ohms: 90.0)
  Console.print("USB: {usb.width.to_fixed(3)} mm traces, {usb.gap} mm apart, give {usb}")
  Console.print("USB: etched to within 0.02 mm, they give {usb.spread(tolerance: 0.02)}")

  ethernet = outer.pair_gap_for(width: 0.25, target_ohms: 100.0)
  Console.print("Ethernet: a gap of {ethernet.gap.to_fixed(3)} mm gives {ethernet}")
}
