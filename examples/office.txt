# A weekend installation: one full-height cabinet, and a small one on the wall upstairs.

rack Comms A height=42 depth=800

device Fibre tray      at=42 height=1 depth=250
  face 12 lc, 12 lc
device Patch floor 1   at=40 height=1 depth=90
  face 24 rj45
device core-sw-1       at=39 height=1 depth=440 order=columns
  face 24 rj45, 2 sfp
  face 24 rj45, 2 sfp
  back 1 console, 1 usb, 2 c14
# The second patch panel is marked 25-48.
device Patch floor 2   at=38 height=1 depth=90 face-from=25
  face 24 rj45
device Cable manager   at=37 height=1 depth=70

# Two half-width firewalls share a level, and so do three small boxes. The firewalls count from 0.
device firewall-a      at=34 height=1 depth=240 width=half align=left face-from=0
  face 8 rj45, 1 console
  back 1 c14
device firewall-b      at=34 height=1 depth=240 width=half align=right face-from=0
  face 8 rj45, 1 console
  back 1 c14
device ISP modem       at=32 height=1 depth=160 width=third align=left
  face 1 sc, 2 rj45
device LTE backup      at=32 height=1 depth=130 width=third align=center
  face 2 bnc, 1 rj45

# Shallow devices at the rear share levels with those in front of them.
device Top PDU         at=37 height=2 depth=110 side=rear
  face 12 c13
  face 12 c13
  back 1 c20
device mgmt-sw         at=33 height=2 depth=180 side=rear width=half align=left order=columns
  face 6 rj45, 1 sfp
  face 6 rj45, 1 sfp
  back 1 c14
device Server patch    at=26 height=1 depth=90 side=rear
  face 16 rj45, 4 lc

device KVM console     at=22 height=1 depth=520
  back 8 vga, 1 c14
# A server's back has numbers of its own.
device vm-host-1       at=18 height=2 depth=720 back-from=21
  face 2 usb, 1 vga
  back 2 qsfp, 2 sas
  back 4 rj45, 1 vga, 2 usb, 2 c14
device vm-host-2       at=16 height=2 depth=720 back-from=21
  face 2 usb, 1 vga
  back 2 qsfp, 2 sas
  back 4 rj45, 1 vga, 2 usb, 2 c14
device Disk shelf      at=11 height=4 depth=560
  back 4 sas, 1 rj45, 1 c14
  back 4 sas, 1 rj45, 1 c14
device Lower PDU       at=11 height=1 depth=110 side=rear
  face 8 c13, 2 c19
device UPS             at=1  height=3 depth=680
  back 4 c13, 1 c19, 1 serial, 1 rj45
  back 4 c13, 1 c20

# No level is given for this one, so it goes in the lowest place with room.
device Battery pack    height=3 depth=680

# A range makes a cable for each pair: here F1-1 to F1-8.
cable F1    Patch floor 1:1-8   -> core-sw-1:1-8
cable F2    Patch floor 2:25-28 -> core-sw-1:25-28
cable WAN   ISP modem:2         -> firewall-a:0
cable LTE   LTE backup:3        -> firewall-b:0
cable LAN-A firewall-a:1        -> core-sw-1:47
cable LAN-B firewall-b:1        -> core-sw-1:48
cable VM1   vm-host-1:25-26     -> Server patch:1-2
cable SAS1  vm-host-1:23        -> Disk shelf:1
cable PW1   Top PDU:1-2         -> core-sw-1:55-56
cable FEED  UPS:5               -> Top PDU:25

# An end in another rack is RACK/DEVICE.
cable UP    core-sw-1:49-50     -> Wall B/access-sw-3:25-26

rack Wall B height=9 depth=400

device Patch floor 3   at=9 height=1 depth=90
  face 24 rj45
device access-sw-3     at=8 height=1 depth=260 order=columns
  face 12 rj45, 2 sfp
  face 12 rj45, 2 sfp
  back 1 c14
device Door controller at=5 height=2 depth=150 width=half align=right
  face 4 rj45, 1 serial
device Power strip     at=1 height=1 depth=60
  face 8 mains

cable F3    Patch floor 3:1-6 -> access-sw-3:1-6
cable DOOR  Door controller:1 -> access-sw-3:24
cable PW2   Power strip:1     -> access-sw-3:29
