.example { display: grid; padding-block: 3px }
