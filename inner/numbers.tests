fn listed(text: Str) -> Text {
  find(text).map(number => number.map(c => "{c}").join("")).join("|")
}

test listed {
  "no digits - none."  => ""
  "a1_02 m²"           => "1|02|²"
  "pm2.5, at -40."     => "2.5|-40"
  "(.5) 2024-01-31"    => ".5|2024-01-31"
  "covid-19 v.2 1 - 2" => "19|2|1|2"
  "-.5 a-.5 --5 .-5"   => "-.5|.5|-5|-5"
}
