// The rules of layout, stated plainly over a list of tokens. None of this runs. The printer and its
// lookahead are proved to agree with it.

import ./ruler { Ruler }
import ./tree { Token }

// The width of what a token prints in a flat group, or in a broken one.
pub spec fn token_width<A: Owned>(token: Token<A>, is_flat: Bool, ruler: Ruler) -> Int {
  claim result >= 0

  match token {
    :text(text) => ruler.text_width(text)
    :conditional(broken, flat) => ruler.text_width(if is_flat { flat } else { broken })
    :line(:space) => if is_flat { ruler.space } else { 0 }
    else => 0
  }
}

// The fewest columns in which the current line can end, when the tokens start inside `flat_depth`
// flat groups. A group that hasn't begun may be flat or broken.
pub spec fn columns_needed<A: Owned>(tokens: [Token<A>], flat_depth: Int, ruler: Ruler) -> Int {
  claim result >= 0

  token = tokens.first() else return 0
  rest = tokens[1..]
  is_flat = flat_depth > 0
  match token {
    :line(_) if not is_flat => 0
    :group if is_flat => columns_needed(rest, flat_depth + 1, ruler)
    :group => min(columns_needed(rest, 1, ruler), columns_needed(rest, 0, ruler))
    :end_group if is_flat => columns_needed(rest, flat_depth - 1, ruler)
    else => token_width(token, is_flat, ruler) + columns_needed(rest, flat_depth, ruler)
  }
}
