test outcome_of {
  :exited(3)         => :exited(3)
  :killed(11)        => :killed(11)
  :timed_out         => :timed_out
  :needs_terminal    => :needed_terminal
  :canceled          => :interrupted
  :failed(:canceled) => :interrupted
}

test "a failed start counts as no start only for a cause that makes that certain" {
  cause = each(system.FsError.all)
  expect (outcome_of(:failed(cause)) is :not_started(_))
    == (cause is :missing | :not_folder | :denied | :too_large)
}
