fn count_for(layout_count: Size) -> Int? {
  :in_doubt(doubt) = judge(List.filled(layout_count, Layout([1]))) else panic("it was settled")
  doubt.count
}

test count_for {
  2    => 2
  999  => 999
  1000 => 1000
  1001 => none
}
