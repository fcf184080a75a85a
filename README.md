# savings

Samples a shared drive to estimate what compression would save in each folder.
