// Small pieces that several screens draw.

pub view Odometer(reading: Int) {
  <span class="odometer" role="img" aria-label="Odometer: {reading.with_commas()} miles">
    for i, digit in reading.zero_pad(6).bytes key i { <span>"{Char(digit)}"</span> }
  </span>
}

pub view Plate(text: Str) { <span class="plate">{text}</span> }
