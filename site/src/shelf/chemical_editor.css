.bottles { --columns: repeat(4, minmax(0, 1fr)) }
