test fooled_by {
  []                        => "No shape fools you more than another"
  [:ridge]                  => "Fools you most: Long ridge"
  [:square, :steps, :wedge] => "Fool you most: Square pyramid, Corner steps and Corner wedge"
}

test share {
  -40 => "none"
  0   => "none"
  1   => "1%"
  150 => "150%"
}
