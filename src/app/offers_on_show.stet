// Showing offers, and taking them.
part of app

// The offers that are on show, and the farm as it would be with all of them taken.
pub data Proposal { offers: List<Offer>, outcome: Frozen<Farm> }

pub fn App.shown_offers(self) -> [Offer] {
  if @proposal is some(proposal) { proposal.offers } else { [] }
}

pub fn App.offer_at(self, cell: Cell) -> Offer? {
  claim every offer: Offer {
    (result == offer) == (@shown_offers().has(offer) and offer.cell == cell)
  }

  proposal = try @proposal
  proposal.offers.first_where(offer => offer.cell == cell)
}

// The totals count the offers that are on show.
pub fn App.totaled_farm(self) -> read Farm {
  claim adds_just(@farm, @shown_offers(), result)

  if @proposal is some(proposal) { proposal.outcome } else { @farm }
}

pub fn App.toggle_offers(edit self) {
  claim identical(@farm, old @farm)

  if @proposal.take() is not none { return }

  found = search.find_offers(@farm)
  outcome = with_offers(@farm, found)
  left = offers.open_cells(outcome).size
  if left > 0 {
    @warn("Found no crop within your rules for {left.with_noun("empty cell", "empty cells")}.")
  } else if found.is_empty() {
    @tell("The plan has no empty cells. Clear some to get offers for them.")
  }

  if not found.is_empty() {
    @proposal = Proposal { offers: found, outcome: Frozen.of(outcome) }
  }
}

pub fn App.take_offer(edit self, cell: Cell) {
  claim keeps_choices(old @farm, @farm) and adds_no_clash(old @farm, @farm)
  claim adds_no_long_run(old @farm, @farm)
  claim @farm.differs_only_in_seasons(old @farm)

  offer = @offer_at(cell) else return @warn("There's no offer for this cell.")
  var rest = @proposal.take() else panic("an offer is part of a proposal")
  rest.offers.retain(other => other != offer)
  @replace_farm(with_offers(@farm, [offer]))
  proof offers.the_rest_add_no_long_run(old @farm, @farm, rest.outcome)
  if not rest.offers.is_empty() { @proposal = rest }
}

pub fn App.take_every_offer(edit self) {
  claim keeps_choices(old @farm, @farm) and adds_no_clash(old @farm, @farm)
  claim adds_no_long_run(old @farm, @farm)
  claim @farm.differs_only_in_seasons(old @farm)

  proposal = @proposal.take() else return @warn("Press o for offers first.")
  @replace_farm(with_offers(@farm, proposal.offers))
  @tell("Took {proposal.offers.size.with_noun("offer", "offers")}. u undoes that.")
}

fn with_offers(take farm: Farm, taken: [Offer]) -> Farm {
  claim keeps_choices(old farm, result) and adds_no_clash(old farm, result)
  claim adds_no_long_run(old farm, result)
  claim adds_just(old farm, taken, result)

  offers.take_offers(edit farm, taken) catch _ { panic("the search's offers all fit together") }
  farm
}
