# metercheck

A UDP server that checks a water reading while the reader is still at the meter.
