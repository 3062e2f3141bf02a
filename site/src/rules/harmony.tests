fn spell(root: Root, chord: Chord) -> Text {
  chord_tones(root, chord, 4, 4).map(pitch => Root.all[pitch % 12].label).join(" ")
}

test spell {
  :d, :major           => "D F♯ A"
  :d, :minor           => "D F A"
  :f, :major_seventh   => "F A C E"
  :g, :minor_seventh   => "G B♭ D F"
  :g, :dominant        => "G B D F"
  :a, :suspended       => "A B E"
  :e_flat, :pentatonic => "E♭ F G B♭ C"
  :c, :whole_tone      => "C D E F♯ A♭ B♭"
  :d_flat, :fifths     => "D♭ A♭"
  :b, :octaves         => "B"
}
