import ./menu_file

test "a need is firm unless it reads the checksum's bits, directly or through others" {
  menus = with_firm_needs(menu_file.parse("""
    size 3
    checksum Sum at 2 over 0..1
    toggle Far at 0 needs not Near == on
    toggle Near at 0 needs Odd == on
    toggle Odd at 2 bit 0 needs Shown == on
    toggle Shown at 1 when Odd == on
    menu M needs Shown == on
      toggle Both at 0 needs Far == on
    end
    """))
  expect menus.questions.map(question => menus.needs_text(question))
    == ["", "", "Shown == on", "", "Shown == on"]
}
