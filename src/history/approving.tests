import ../samples { driving_for, march, sample, sample_with }

test "only the board approves a first version, and only one" {
  var history = History.new()
  expect history.approve(on(0, sample()), 1, :chair, march(1)) fails :needs_board
  expect begun().merged(on(0, sample())) fails :conflict
}

test "small steps add up to a large one, until the board sees the total" {
  var history = begun()
  history.approve(on(1, driving_for(110)), 2, :chair, march(2))
  history.approve(on(2, driving_for(120)), 3, :chair, march(3))
  expect history.approve(on(3, driving_for(121)), 4, :chair, march(4)) fails :needs_board

  history.approve(on(3, driving_for(121)), 4, :board, march(4))
  history.approve(on(4, driving_for(130)), 5, :chair, march(5))
  expect history.baseline == 4
}

test "two parallel amendments that are each small can be too much together" {
  var history = begun()
  longer_day = on(1, sample_with(it => it.sessions["day"][3].minutes = 40))
  expect history.route_for(history.merged(longer_day), 1) == :chair

  history.approve(on(1, driving_for(115)), 2, :chair, march(2))
  expect history.approve(longer_day, 3, :chair, march(2)) fails :needs_board
}
