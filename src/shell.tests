test outcome_of {
  :exited(3), "/work"           => :exited(3)
  :killed(11), "/work"          => :killed(11)
  :timed_out, "/work"           => :timed_out
  :needs_terminal, "/work"      => :needed_terminal
  :canceled, "/work"            => :interrupted
  :failed(:canceled), "/work"   => :interrupted
  :failed(:not_folder), "/work" => :not_started("the run's working folder is gone: /work")
}

test "a failed start counts as no start only for a cause that makes that certain" {
  cause = each(system.FsError.all)
  expect (outcome_of(:failed(cause), "/work") is :not_started(_))
    == (cause is :missing | :not_folder | :denied | :too_large)
}
