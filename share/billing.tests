test round_off {
  566_60, :cash   => 40
  107_50, :cash   => 50
  108_50, :cash   => 50
  9_25, :cash     => -25
  14_00, :cash    => 0
  49, :cash       => -49
  99, :cash       => 1
  0, :cash        => 0
  566_60, :upi    => 0
  566_60, :credit => 0
}
