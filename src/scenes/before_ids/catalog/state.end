
3515034648 3177 11 2 2377
