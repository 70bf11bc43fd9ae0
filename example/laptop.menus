# The setup menus of a made-up laptop. Bytes 12 to 15 belong to no question.
size 16

toggle "Expert Mode" at 0x00 bit 0
toggle "Anti-Theft"  at 0x00 bit 1 locked
number "Boot Delay"  at 0x01 range 0..60 step 5

menu Storage when "Expert Mode" == on
  choice SataMode at 0x02 options AHCI=0 RAID=1

  # These two share a byte, and are never shown together.
  choice LinkSpeed at 0x03 options auto=0 gen1=1 gen2=2 gen3=3 needs SataMode == AHCI
  choice RaidLevel at 0x03 options stripe=0 mirror=1           needs SataMode == RAID
end

menu Power when "Expert Mode" == on and "Anti-Theft" == off
  number PowerLimit at 0x04 width 16 range 0..45000 step 125
  toggle Turbo      at 0x06 needs PowerLimit >= 28000
end

menu Factory locked
  number Serial at 0x08 width 32
end
