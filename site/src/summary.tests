test sting {
  0 => :free
  1 => :cheap
  3 => :cheap
  4 => :dear
  7 => :dear
  8 => :ruinous
}
