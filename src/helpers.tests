import ./separations { Separation }

// Returns each row's tones, as fractions.
pub fn tones_of(separation: Separation) -> List<Text> {
  List.filled_by(separation.shape.height, row => {
    tones = List.filled_by(separation.shape.width, column => separation.tone_at(column, row))
    tones.map(tone => "{tone.ink}/{tone.solid}").join(" ")
  })
}
