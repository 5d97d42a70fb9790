test millimeters {
  0.0       => "0"
  100.0     => "100"
  0.5       => "0.5"
  12.34567  => "12.3457"
  0.0001    => "0.0001"
  9.99996   => "10"
  -3.25     => "-3.25"
  9999.9999 => "9999.9999"
}
