// The colors and marks that the screens share. Each meaning has a mark too, for a terminal with no
// colors.
import extra/tui { Color, Style }
import ./crops { CropId, Rulebook }

pub const plain = Style {}
pub const heading = Style { bold: true }
pub const muted = Style { dim: true }
pub const good = Style { color: :green }
pub const caution = Style { color: :yellow }
pub const alarm = Style { color: :red, bold: true }

pub const shade_mark = "░"
pub const sown_mark = "•"
pub const offer_mark = "?"
pub const broken_rule_mark = "!"

const family_colors: List<Color> = [:yellow, :cyan, :green, :magenta, :blue]

// The crops of a family share a color.
pub fn of_crop(rules: Rulebook, id: CropId) -> Style {
  families = Set.of(rules.crops.map((_, crop) => crop.family[..]))
  position = families.position(rules.crops[id].family) else panic("every family is in the set")
  Style { color: family_colors[position % family_colors.size] }
}

// Returns the first item to show, so that the selected one is in the middle where that's possible.
pub fn scroll_start(selected: Int, visible: Int, count: Int) -> Int {
  (selected - visible / 2).clamp(0, max(count - visible, 0))
}
