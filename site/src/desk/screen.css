.desk { display: grid; grid-template: minmax(0, 1fr) / minmax(0, 1fr); height: 100% }
