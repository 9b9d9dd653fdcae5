// A driver whose setters are never called together, so only --word finds that two of them overlap.
package bench

type Dev struct{ status uint8 }

func (d *Dev) SetGain(g uint8) { d.status = d.status&^0xC0 | (g&3)<<6 }

func (d *Dev) SetMode(m uint8) { d.status = d.status&^0x70 | (m&7)<<4 }

func (d *Dev) SetFan(on bool) {
	if on {
		d.status |= 0x04
	} else {
		d.status &^= 0x04
	}
}

// Bit 3 is only inverted, so it's no field.
func (d *Dev) Blink() { d.status ^= 0x08 }
