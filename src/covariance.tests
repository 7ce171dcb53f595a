import ./samples { unordered }

// The error of the second level against the first, if both questions ask about just those.
fn error_after(respondents: Int, worth: F64, prior: F64 = 0.0) -> F64? {
  question: Question = [[0], [1]]
  information = Information.new(
    unordered([2]).features,
    [[0.0, worth]],
    [Setting { feature: 0, level: 1 }],
    [[question], [question, question]],
    respondents,
    prior,
  )

  information.covariance()?.error(Pair { feature: 0, earlier: 0, later: 1 })
}

test "an even choice gives a quarter of a unit of information for each answer" {
  expect error_after(1, 0.0) == 2.0
  expect error_after(3, 0.0) == 1.0
  expect error_after(3, 0.0, prior: 3.0) == 0.5
}

test "a lopsided choice gets its error, until that's ten billion for a single answer" {
  for worth in [1.0, 20.0, -40.0, 46.0] {
    error = error_after(1, worth) else panic("it's refused")
    expect error.is_near(2.0 * (worth / 2.0).cosh(), error * 1e-14)
  }

  expect error_after(each(1, 1_000_000_000), each(46.1, -740.0, 1000.0)) is none
}
