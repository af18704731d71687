// Where the agent is looking. Nothing here chooses an option.
import ./choice { Choice }
import ./field { Field, field_of, position }
import ./ranking
import ./search { Offers }

// The options of every field, in the order that they're shown, and the one that's highlighted.
pub type Menu {
  lists: Frozen<List<List<Choice>>>,
  pub readonly is_by_price: Bool = false,
  pub readonly field: Field = :origin,
  pub readonly cursor: Size = 0,
}

pub spec fn Menu.shows(self, offers: Offers) -> Bool { is_arranged(@lists.value, offers) }

// Each field lists all of its own options that are offered, and nothing else.
spec fn is_arranged(lists: [List<Choice>], offers: Offers) -> Bool {
  lists.size == Field.all.size and every at in 0..lists.size {
    every option: Choice {
      lists[at].has(option) == (offers.has(option) and Int(field_of(option)) == at)
    }
  }
}

fn arrange(offers: Offers, is_by_price: Bool) -> Frozen<List<List<Choice>>> {
  claim is_arranged(result.value, offers)

  var lists = List.filled(Field.all.size, List<Choice>())
  for option, _ in offers {
    invariant lists.size == Field.all.size
    invariant every at in 0..lists.size {
      every each: Choice {
        lists[at].has(each)
          == (offers.has(each) and not _rest.has(each) and Int(field_of(each)) == at)
      }
    }

    lists[Int(field_of(option))].push(option)
  }

  for edit options in lists {
    invariant is_arranged(lists, offers)

    options.sort_by_int(option => position(option).1)
    if is_by_price { options.sort_by_int(option => offers[option].price().units) }
  }

  Frozen.of(lists)
}

pub fn Menu.new(offers: Offers) -> Menu {
  claim result.shows(offers)

  var menu = Menu { lists: arrange(offers, false) }
  menu.open(:origin, offers)
  menu
}

pub fn Menu.options(self, field: Field) -> [Choice] { @lists.value[Int(field)] }
pub fn Menu.highlighted(self) -> Choice { @options(@field)[@cursor] }

// Opens a field at its cheapest option.
pub fn Menu.open(edit self, field: Field, offers: Offers) {
  best = @options(field).find_min_by(option => ranking.for_option(offers[option].borrowed()))
    else panic("every field has an option")
  (@field, @cursor) = (field, best)
}

pub fn Menu.move_to(edit self, row: Size) {
  require row < @options(@field).size

  @cursor = row
}

// Lists the offers afresh, and keeps the cursor on the same option if that's still there.
pub fn Menu.rearrange(edit self, offers: Offers) {
  claim @shows(offers)

  was_on = @highlighted()
  @lists = arrange(offers, @is_by_price)
  if @options(@field).find(was_on) is some(row) { @cursor = row } else { @open(@field, offers) }
}

pub fn Menu.switch_order(edit self, offers: Offers) {
  claim @shows(offers)

  @is_by_price = not @is_by_price
  @rearrange(offers)
}
