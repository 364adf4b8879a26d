// Fake ports for importers' tests. A test that says `with deferred` gets a new one of each. They
// keep every request that they accept, repeats included, so that a test sees one that's made twice.

pub data OpenedOrder { tail: Text, step: Text, task: Text }

// While `refusal` is set, each request is refused with that reason.
pub shared type FakeWorkOrders { pub opened: List<OpenedOrder> = [], pub refusal: Text? = none }

pub FakeWorkOrders is WorkOrders {
  fn open(edit self, crossing: Crossing, task: Str) -> WorkOrders.open {
    if @refusal is some(reason) { return :not_opened(reason) }
    @opened.push(OpenedOrder { tail: crossing.tail, step: crossing.step, task })
    :opened
  }
}

pub data GroundedTail { tail: Text, step: Text, why: Text }

// While `refusal` is set, each request is refused with that reason.
pub shared type FakeGrounding { pub grounded: List<GroundedTail> = [], pub refusal: Text? = none }

pub FakeGrounding is Grounding {
  fn ground(edit self, crossing: Crossing, why: Str) -> Grounding.ground {
    if @refusal is some(reason) { return :not_grounded(reason) }
    @grounded.push(GroundedTail { tail: crossing.tail, step: crossing.step, why })
    :grounded
  }
}

with WorkOrders = replaceable(FakeWorkOrders {}), Grounding = replaceable(FakeGrounding {})
