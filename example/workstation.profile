RaidLevel = mirror
Turbo = on
"Expert Mode" = off  # Close the expert menus again afterwards.
