// An item's picture is guessed from its name, so that a shopper's own order gets pictures too.
import icons { Drawing, Icon }
import ../rules/order { Category, Item }

const by_word = [
  ("mug", icons.coffee),
  ("cup", icons.coffee),
  ("kettle", icons.cooking_pot),
  ("pot", icons.cooking_pot),
  ("pan", icons.cooking_pot),
  ("dripper", icons.funnel),
  ("filter", icons.layers),
  ("grinder", icons.bean),
  ("beanie", icons.snowflake),
  ("hat", icons.snowflake),
  ("scarf", icons.snowflake),
  ("glove", icons.hand),
  ("sock", icons.footprints),
  ("shoe", icons.footprints),
  ("boot", icons.footprints),
  ("headphone", icons.headphones),
  ("serum", icons.pipette),
  ("chocolate", icons.candy),
  ("pen", icons.pen_tool),
  ("keyboard", icons.keyboard),
  ("mouse", icons.mouse),
  ("monitor", icons.monitor),
  ("tv", icons.monitor),
  ("lamp", icons.lamp_desk),
  ("book", icons.book),
  ("phone", icons.smartphone),
  ("laptop", icons.laptop),
  ("watch", icons.watch),
  ("basket", icons.shopping_basket),
  ("blanket", icons.grid_3x3),
  ("cracker", icons.cookie),
  ("speaker", icons.speaker),
  ("oil", icons.droplet),
]

pub view Picture(item: Item) {
  <span class="picture picture-{item.category.name}"><Icon name={drawing(item)}/></span>
}

// The last word of a name usually says what the thing is.
fn drawing(item: Item) -> Drawing {
  name = item.name.lower_ascii()
  for word in name.words().list().reversed() {
    for (noun, picture) in by_word {
      if word == noun or word == "{noun}s" { return picture }
    }
  }

  by_category(item.category)
}

table by_category(category: Category) -> Drawing {
  :clothing    => icons.shirt
  :home        => icons.armchair
  :electronics => icons.plug
  :beauty      => icons.sparkles
  :food        => icons.apple
  :custom      => icons.signature
}
