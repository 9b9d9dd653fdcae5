// Packing code for a test bench, with one of each mistake that bittrace looks for.
package bench

const (
	overheated = 1 << 15
	modeShift  = 12
)

// Status is packed correctly.
//
//bits:width mode=3 millivolts=12
func Status(mode uint8, millivolts uint16, celsius int) uint16 {
	word := uint16(mode)<<modeShift | millivolts
	if celsius > 90 {
		word |= overheated
	}
	return word
}

// The channel grew to four bits, and the reading to ten.
//
//bits:width channel=4 reading=10 gain=2
func Sample(channel, gain uint8, reading uint16) uint16 {
	return uint16(channel)<<13 | uint16(gain)<<9 | reading
}

// The offset can be negative.
//
//bits:width probe=4
func Trim(probe uint8, offset int8) uint16 {
	return uint16(probe)<<8 | uint16(offset)
}

// The mask should come before the shift.
func Mode(status uint16) uint16 {
	return status >> modeShift & 0x7000
}

// The shift is missing.
func IsCalibrating(status uint16) bool {
	return status&0x7000 == 3
}
