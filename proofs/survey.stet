// Lemmas that tie a survey's bits to the steps of a body's pixels.

part of survey
