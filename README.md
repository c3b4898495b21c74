# meterwheels

A driver that reads a water meter's number wheels through their slotted disks.
