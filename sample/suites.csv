suite
400
410
420
430
