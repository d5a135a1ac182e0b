// Ready-made items, so that a host can have a list in a few taps.
import icons { Icon }
import ../../src/items { ItemDetails, ListedItem }

const ideas: List<ItemDetails> = [
  ItemDetails { name: "Longest leaf", unit: "cm", hint: "Fallen leaves only, without the stalk." },
  ItemDetails {
    name: "Oldest coin",
    direction: :low,
    hint: "Enter the year that's stamped on it.",
  },
  ItemDetails { name: "Heaviest pinecone", unit: "g", hint: "Dry, and in one piece." },
  ItemDetails {
    name: "Smallest snail shell",
    unit: "mm",
    direction: :low,
    hint: "Empty, and measured at its widest.",
  },
  ItemDetails { name: "Longest feather", unit: "cm", hint: "From quill to tip." },
  ItemDetails {
    name: "Flattest stone",
    unit: "mm",
    direction: :low,
    hint: "As wide as your palm. Measure its thickest part.",
  },
  ItemDetails {
    name: "Thickest tree",
    unit: "cm",
    hint: "Around the trunk at chest height. Bring a judge.",
  },
  ItemDetails { name: "Most petals", unit: "petals", hint: "On one flower. Leave it growing." },
  ItemDetails {
    name: "Heaviest bag of litter",
    unit: "g",
    hint: "Picked up today. Stones don't count.",
  },
  ItemDetails { name: "Longest word on a sign", unit: "letters", hint: "Show the judge a photo." },
  ItemDetails { name: "Oldest book", direction: :low, hint: "Enter the year that it was printed." },
  ItemDetails {
    name: "Shortest pencil",
    unit: "mm",
    direction: :low,
    hint: "It still has to write.",
  },
]

pub view Ideas(hunt_id: Text, list: List<ListedItem>) {
  live unused = ideas.filter(idea => not list.any(item => item.details.name == idea.name))

  if not @unused.is_empty() {
    <div class="row ideas" role="group" aria-label="Ideas">
      <span class="muted">"Ideas"</span>
      for idea in @unused key idea.name {
        <button
          class="small"
          aria-label="Add {idea.name}"
          on.click={await Server.items.add(hunt_id, idea)}
        >
          <Icon name={icons.plus}/>{idea.name}
        </button>
      }
    </div>
  }
}
