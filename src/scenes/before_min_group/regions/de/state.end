
776298540 2089 7 2 1656
