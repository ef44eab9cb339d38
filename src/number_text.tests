test brief {
  0.0           => "0"
  0.949996948   => "0.95"
  -0.0599975586 => "-0.059998"
  9999.96       => "10000"
  2147483647.0  => "2147483647"
  1.234567e30   => "1.2346e+30"
  5e-324        => "5e-324"
}
