// The terms that the loops' claims use, and the proof that timing can't change a loop's answer.

part of loops

// Whether this is what `earlier` becomes when a member hands in `last` and is given `next`.
pub spec fn Loop.follows(
  self,
  earlier: Loop<Value, Failure>,
  last: Ended<Value, Failure>?,
  next: Count?,
) -> Bool {
  @keeps_results == earlier.keeps_results
    and @piece_count == earlier.piece_count
    and @ended == earlier.ended + Int(last is not none)
    and identical(@failure, earlier.lowest_failure_with(last))
    and (every number in 0..earlier.results.size {
      number < @results.size and identical(@results[number], earlier.result_with(number, last))
    })
    and if next is some(number) {
      @failure is none and number == earlier.taken and @taken == number + 1
    } else {
      (@failure is not none or @taken == @piece_count) and @taken == earlier.taken
    }
}

spec fn Loop.lowest_failure_with(self, last: Ended<Value, Failure>?) -> (Count, Failure)? {
  some(Ended { number, ending: :failed(failure) }) = last else return @failure
  if @failure is some((lowest, _)) and lowest <= number { @failure } else { (number, failure) }
}

spec fn Loop.result_with(self, at: Int, last: Ended<Value, Failure>?) -> Value? {
  if last is some(Ended { number, ending: :returned(value) }) and number == at {
    value
  } else {
    @results[at]
  }
}

pub spec fn Loop.comes_to(self, conclusion: Conclusion<Value, Failure>) -> Bool {
  @ended == @taken and match conclusion {
    :failed(failure) => @failure is some((_, lowest)) and identical(lowest, failure)
    :done => @failure is none and @taken == @piece_count and not @keeps_results
    :gathered(values) => @failure is none
      and @keeps_results
      and values.size == @piece_count
      and @taken == @piece_count
      and every number in 0..values.size { identical(@results[number], some(values[number])) }
  }
}

// Nothing calls this. It stands for any team, running a loop whose pieces end as `endings` says. At
// each of the `turns`, some member hands in that piece, or has none, and asks for its next. Returns
// none if the turns aren't those of a whole loop.
pub fn play(plan: Plan, endings: [Ending<Int, Int>], turns: [Count?]) -> Conclusion<Int, Int>? {
  require endings.size == plan.piece_count()
  require endings.all(ending => if plan.form is :plain {
    ending is not :returned(_)
  } else {
    ending is not :done
  })

  claim never panics

  // The conclusion is the one that a single thread would come to, whatever the turns were.
  claim if result is some(conclusion) {
    match conclusion {
      :failed(failure) => endings.find_where(ending => ending is :failed(_)) is some(lowest)
        and endings[lowest] == :failed(failure)
      :done => every ending in endings { ending is :done }
      :gathered(values) => values.size == endings.size
        and every number, value in values { endings[number] == :returned(value) }
    }
  }

  var shared = Loop<Int, Int>.new(plan), is_back = List<Bool>(), has_run_out = false
  for turn in turns {
    invariant shared.is_record_of(endings, is_back)
    invariant shared.ended == is_back.count(back => back)
    invariant if has_run_out {
      shared.failure is not none or shared.taken == shared.piece_count
    }

    if turn is some(number) {
      if is_back.get(number) != false { return none }
      is_back[number] = true
    }

    if shared.next_piece(turn.map(number => Ended { number, ending: endings[number] })) is none {
      has_run_out = true
    } else {
      is_back.push(false)
    }
  }

  if not has_run_out or is_back.has(false) { return none }
  shared.conclude()
}

// Whether the loop knows just how those pieces ended that have been handed back.
spec fn Loop.is_record_of(self, endings: [Ending<Value, Failure>], is_back: [Bool]) -> Bool {
  is_back.size == @taken
    and @taken <= endings.size
    and (if @failure is some((lowest, failure)) {
      lowest < @taken and endings[lowest] is :failed(own) and identical(own, failure)
    })
    and every number in 0..@taken {
      if is_back[number] {
        match endings[number] {
          :done => true
          :returned(value) => number < @results.size and identical(@results[number], some(value))
          :failed(_) => @failure is some((lowest, _)) and lowest <= number
        }
      }
    }
}
