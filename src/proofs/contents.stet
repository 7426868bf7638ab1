part of contents

pub proof fn earlier_buttons_come_first(
  buttons: [StoredButton],
  count: Int,
  name_width: Int,
  choice_width: Int,
) {
  require 0 <= count <= buttons.size
  decreases buttons.size
  claim buttons_bits(buttons[..count], name_width, choice_width)
    .is_prefix_of(buttons_bits(buttons, name_width, choice_width))

  if count < buttons.size {
    earlier_buttons_come_first(buttons[..buttons.size - 1], count, name_width, choice_width)
  }
}
