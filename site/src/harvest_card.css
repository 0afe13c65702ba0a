form { max-width: none }
.kilos input { max-width: 10rem }
