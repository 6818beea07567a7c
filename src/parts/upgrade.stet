// How a part is stored, and how one that an earlier version stored is read.
part of parts

pub Part is store.Row {
  version = 2

  fn upgrade(take old: PartV1) -> Part {
    status: Status = match old.status {
      :clear => :clear
      :held(reason) => :held([reason])
      :scrapped(reason) => :scrapped(reason)
    }

    Part { recipe: old.recipe, results: old.results, is_released: old.is_released, status }
  }
}

// A part as it was saved when it could have only one hold.
type PartV1 {
  recipe: Recipe,
  results: List<Judgement?>,
  is_released: Bool = false,
  status: StatusV1 = :clear,
}
  claim @results.size == @recipe.pattern.size
  claim every latest in @results {
    if latest is some(judgement) and judgement.verdict is :good { judgement.meets(@recipe) }
  }
  claim if @is_released {
    every latest in @results { is_good(latest) }
  }
  claim if @is_released { @status is :clear }

pub PartV1 is store.Row

type StatusV1 = clear | held(HoldReason) | scrapped(reason: Name)
