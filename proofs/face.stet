// Lemmas about steep faces.

part of walker
