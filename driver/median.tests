test find {
  [3300]                   => 3300
  [3300, 3000]             => 3300
  [3301, 3299, 3300]       => 3300
  [3300, 3100, 3100, 3300] => 3300
  [0, 0, 5000]             => 0
  [0, 5000]                => 5000
}
