// The ways that a fork's card lets the player set it.
import ./rules/fork { Fork }
import ./rules/sock { Color, Pattern, SockSize, Stripe }

pub table Sorting | label: Str {
  coin            | "Coin"
  color           | "Color"
  stripe          | "Stripe"
  size            | "Size"
}

pub table sorting_of(fork: Fork) -> Sorting {
  :coin         => :coin
  :by_color(_)  => :color
  :by_stripe(_) => :stripe
  :by_size(_)   => :size
}

// A fork of this sort that turns off about half of the patterns that come to it.
pub fn suggest(sorting: Sorting, arriving: [Pattern]) -> Fork {
  match sorting {
    :coin => :coin
    :color =>
      :by_color(first_half(Color.all.filter(color => arriving.any(it => it.color == color))))
    :stripe =>
      :by_stripe(first_half(Stripe.all.filter(stripe => arriving.any(it => it.stripe == stripe))))
    :size => :by_size(first_half(SockSize.all.filter(size => arriving.any(it => it.size == size))))
  }
}

fn first_half<T: Copy>(values: [T]) -> List<T> {
  values[..min(max(values.size / 2, 1), values.size)]
}

// One color, stripe or size. `toggled` is the fork that choosing it would make.
pub data Choice {
  key name: Text,
  sample: Pattern,
  is_chosen: Bool,
  comes_here: Bool,
  toggled: Fork,
}

const sample = Pattern { color: :blue, stripe: :plain, size: :medium }

pub fn of(fork: Fork, arriving: [Pattern]) -> List<Choice> {
  match fork {
    :coin => []
    :by_color(chosen) => Color.all.map(color => Choice {
      name: color.name,
      sample: Pattern { ..sample, color },
      is_chosen: chosen.has(color),
      comes_here: arriving.any(it => it.color == color),
      toggled: :by_color(toggle(Color.all, chosen, color)),
    })
    :by_stripe(chosen) => Stripe.all.map(stripe => Choice {
      name: stripe.name,
      sample: Pattern { ..sample, stripe },
      is_chosen: chosen.has(stripe),
      comes_here: arriving.any(it => it.stripe == stripe),
      toggled: :by_stripe(toggle(Stripe.all, chosen, stripe)),
    })
    :by_size(chosen) => SockSize.all.map(size => Choice {
      name: size.name,
      sample: Pattern { ..sample, size },
      is_chosen: chosen.has(size),
      comes_here: arriving.any(it => it.size == size),
      toggled: :by_size(toggle(SockSize.all, chosen, size)),
    })
  }
}

fn toggle<T: Copy + Equal>(all: [T], chosen: [T], value: T) -> List<T> {
  all.filter(other => chosen.has(other) != (other == value))
}
