.point { display: block; padding-inline: 0.45rem }
